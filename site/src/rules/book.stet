// The pairing book: a sitting, and the pairs and the leave that the whip has agreed to for it.
import json { Json }
import ./grants { Grant }
import ./house { Member, MemberId, Side, Vote, VoteId }
import ./pairings { Agreement, Handover, Pair, Pairing, by_pair, is_paired }
import ./safety { Obstacle }
import ./sitting { Sitting }

part book_leave, book_pairs

// The pairs in `kept_apart` have been broken or declined, and aren't to be proposed again. Nor is
// leave for the members in `passed_over`. The `grants` are in the order that they were made.
pub type Book {
  pub readonly sitting: Sitting,
  pub readonly pairings: List<Pairing> = [],
  pub readonly kept_apart: List<Pair> = [],
  pub readonly grants: List<Grant> = [],
  pub readonly passed_over: List<MemberId> = [],
}
  // A pair only counts for a vote on which its members would take opposite sides.
  claim every pairing in @pairings { pairing.counts(@sitting) }
  // Nobody is paired twice for the same vote.
  // allow(slow-guard): one day has at most a few thousand pairings.
  claim every i, pairing in @pairings {
    every j, other in @pairings { i == j or not pairing.clashes_with(other) }
  }
  // The page lists these by pair, so none is there twice.
  // allow(slow-guard): the whip keeps pairs apart one at a time.
  claim every i, pair in @kept_apart { not @kept_apart[..i].has(pair) }
  // Leave is only for someone who would otherwise be recalled, so never for one who's paired.
  // allow(slow-guard): one day has at most a few thousand grants.
  claim every grant in @grants { safety.lifts_a_recall(@sitting, @pairings, grant) }
  // allow(slow-guard): as above.
  claim every i, grant in @grants { not @grants[..i].has(grant) }
  // A vote with anyone on leave isn't barred, has a safety margin, and isn't short of it.
  // allow(slow-guard): one day has at most a few dozen votes.
  claim every vote in @sitting.votes { safety.is_safe(@sitting, @pairings, @grants, vote) }
  // The page lists these by name.
  // allow(slow-guard): the members are limited by the seats.
  claim every i, id in @passed_over {
    @sitting.members.any(it => it.id == id) and not @passed_over[..i].has(id)
  }

// Reading one tests the claims above, so a saved book that breaks them isn't loaded.
pub Book is Json

pub fn Book.new(take sitting: Sitting) -> Book { Book { sitting } }

// Replaces the sitting with an edited one. An edit can stop a pair from counting for a vote, as
// when a member turns rebel, so those pairings are dropped. It can end leave too.
pub fn Book.revise(edit self, take sitting: Sitting) {
  claim identical(@sitting, old sitting)
  claim @pairings == (old @pairings).filter(pairing => pairing.counts(@sitting))
  claim @grants == safety.lasting(@sitting, @pairings, old @grants)

  @pairings.retain(pairing => pairing.counts(sitting))
  @kept_apart.retain(pair => pair.is_in(sitting))
  @grants = safety.lasting(sitting, @pairings, @grants)
  @passed_over.retain(id => sitting.member(id) is not none)
  @sitting = sitting
}

// No rule that's tested on reading turns away a day that the page has saved.
pub proof fn a_saved_day_reads_back(book: Book) {
  claim json.try_decode<Book>(json.encode(book)) == book
}
