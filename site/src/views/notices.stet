// The notices of the pairs that edits have ended.
