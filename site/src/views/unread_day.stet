// The warning that a saved day couldn't be read, and the offer of its text.
