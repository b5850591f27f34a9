// The links between a dictionary's senses, which are numbered from 0. There are no spellings here,
// so nothing that's worked out from a Lexicon can confuse two senses that share one.

// The sense of each word of a definition, or none for a word that isn't linked. It's empty if the
// sense has no definition.
pub type Definition = List<Size?>

// `users` lists, for each sense, the senses whose definitions have it.
pub type Lexicon {
  pub readonly definitions: List<Definition>,
  pub readonly users: List<List<Size>>,
}
  claim @users.size == @definitions.size
  claim every user, words in @definitions {
    every word in words {
      if word is some(sense) { sense < @users.size and @users[sense].has(user) }
    }
  }
  claim every sense, users in @users {
    every user in users {
      user < @definitions.size and @definitions[user].has(some(sense))
    }
  }

pub fn Lexicon.new(take definitions: List<Definition>) -> Lexicon {
  require every words in definitions {
    every word in words {
      if word is some(sense) { sense < definitions.size }
    }
  }

  claim result.definitions == old definitions

  var users = List.filled(definitions.size, List<Size>())
  for user, words in definitions {
    for word in words {
      sense = word else continue
      if users[sense].last() != user { users[sense].push(user) }
    }
  }

  Lexicon { definitions, users }
}

pub fn Lexicon.size(self) -> Size { @definitions.size }

test "a user is listed once, however often it has the word" {
  expect Lexicon([[1, none, 1], [1], []]).users == [[], [0, 1], []]
}
