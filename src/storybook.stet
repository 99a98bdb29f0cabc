// Her story so far, for the player to read back.
import ./script { Line }
import ./story { Passage }

// What became of the secret of a passage whose word has been found.
pub type Secret = earned | missed | skipped

// What was asked for after /story. Passages are numbered from 1.
pub type Request = whole | only(Int) | unclear

pub fn heading(passages: [Passage], position: Size) -> Line {
  claim result is :heading(_)

  :heading("{passages[position].title} (word {position + 1} of {passages.size})")
}

// Whether the player has a right to these words of hers.
pub spec fn is_earned(words: Text, passages: [Passage], secrets: [Secret]) -> Bool {
  any at, passage in passages {
    (at <= secrets.size and words == passage.lead_in)
      or (at < secrets.size and words == passage.sequel)
      or (at < secrets.size and secrets[at] == :earned and words == passage.secret)
  }
}

// `secrets` has an entry for each word that has been found.
pub fn pages(passages: [Passage], secrets: [Secret], request: Request) -> List<Line> {
  claim every line in result {
    if line is :speech(words) { is_earned(words, passages, secrets) }
  }

  // Nothing that was asked for, and has been earned, is left out.
  claim every at, passage in passages {
    if at <= secrets.size and (request is :whole or (request is :only(n) and n == at + 1)) {
      result.has(:speech(passage.lead_in))
        and (at == secrets.size or result.has(:speech(passage.sequel)))
        and (secrets.get(at) != :earned or result.has(:speech(passage.secret)))
    }
  }

  reached = min(secrets.size + 1, passages.size)
  match request {
    :whole => {
      var lines = List<Line>()
      for position in 0..reached { lines += page(passages, secrets, position) }
      lines
    }
    :only(number) if 1 <= number <= reached => page(passages, secrets, number - 1)
    :only(_) | :unclear => [:note("Type /story, or /story and a number from 1 to {reached}.")]
  }
}

fn page(passages: [Passage], secrets: [Secret], position: Size) -> List<Line> {
  passage = passages[position]
  start: List<Line> = [heading(passages, position), :speech(passage.lead_in)]
  secret = secrets.get(position) else return start
  rest: List<Line> = match secret {
    :earned => [:speech(passage.sequel), :speech(passage.secret)]
    :missed => [:speech(passage.sequel), :note("She kept this secret to herself.")]
    :skipped => [:speech(passage.sequel)]
  }

  start + rest
}
