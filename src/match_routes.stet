// The routes that report duplicates and possible matches.
import error
import json { Json }
import server/http { Request, SignedIn }
import server/verbs { Verbs }
import ./evidence { Evidence }
import ./matches
import ./renumbering
import ./state { database, FileId, Pair, State, Verdict, pair_of }

pub fn add_routes(edit router: http.Router<Text>) {
  router.read("GET /matrices/:id/matches", list)
  router.read("GET /matrices/:id/renumberings/:other", show_renumbering)
}

data Match { id: FileId, name: Text, search: Verdict }
data Matches is Json { duplicates: List<Match>, possible_matches: List<Match> }

fn list(_: SignedIn<Text>, request: Request, id: Str) -> Matches {
  database.read(request, state => error.found(matches_in(state, id)))
}

fn matches_in(state: State, id: Str) -> Matches? {
  claim (result is not none) == state.files.has(id)
  claim if result is some(found) {
    every shown in found.duplicates { state.verdicts.row(pair_of(id, shown.id)) == :verified }
  }

  claim if result is some(found) {
    every shown in found.possible_matches {
      state.are_alike(id, shown.id)
        and shown.search is not :verified
        and state.verdicts.row(pair_of(id, shown.id)) == shown.search
    }
  }

  // Every file with this fingerprint is listed, and is a duplicate if it has been verified.
  claim if result is some(found) {
    every other: Text {
      if state.are_alike(id, other) {
        if state.verdicts.row(pair_of(id, other)) == :verified {
          any shown in found.duplicates { shown.id == other }
        } else {
          any shown in found.possible_matches { shown.id == other }
        }
      }
    }
  }

  if not state.files.has(id) { return none }
  all = matches.of(state, id).map(other => {
    file = state.files.get(other) else panic("the index has only stored files")
    search = state.verdicts.get(pair_of(id, other)) else panic("every match has a verdict")
    Match { id: other, name: file.name, search }
  })

  Matches {
    duplicates: all.filter(other => other.search is :verified),
    possible_matches: all.filter(other => other.search is not :verified),
  }
}

// For each row and column of one file, its number in the other, counting from 1 as the files do.
data Numbering is Json { rows: List<u32>, columns: List<u32> }

fn show_renumbering(_: SignedIn<Text>, request: Request, id: Str, other: Str) -> Numbering {
  pair = pair_of(id, other)
  stored = database.read(request, state => error.found(evidence_for(state, pair)))
  is_reversed = id != pair.0
  Numbering {
    rows: as_shown(stored.rows.unpack(), is_reversed),
    columns: as_shown(stored.columns.unpack(), is_reversed),
  }
}

fn evidence_for(state: State, pair: Pair) -> Evidence? {
  // A deleted file's renumberings are stored for a little longer, but are never shown.
  claim if state.is_valid() {
    (result is not none) == (state.verdicts.row(pair) == :verified)
  }

  if state.verdicts.get(pair) == :verified { state.renumberings.get(pair) } else { none }
}

fn as_shown(numbers: [u32], is_reversed: Bool) -> List<u32> {
  claim result.size == numbers.size
  claim if renumbering.is_one_to_one(numbers, numbers.size) {
    every at, number in numbers {
      if is_reversed { result[number] == at + 1 } else { result[at] == number + 1 }
    }
  }

  forward = if is_reversed { renumbering.inverse(numbers) } else { copy numbers }
  forward.map(number => number + 1)
}
