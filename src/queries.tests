// Descriptions with queries of several kinds, for the tests of several modules.

pub const set_ask_pop = """
  n: 1..5, q: 1..4
  repeat q as query \{
    choose op \{
      when 1 "set" \{
        i: 1..n, x: 0..9
      }
      when ? "ask" \{
        l: 1..n, r: l..n
      }
      when pop \{
      }
    }
  }
  """

pub const add_remove_all = """
  q: 1..5
  repeat q \{
    choose op \{
      when + \{
        x: 1..9
      }
      when - \{
        x: 1..5
      }
      when all \{
        k: 0..3, b[k]: 1..9
        promise increasing b
      }
    }
  }
  promise distinct x
  promise sum(k) <= 3
  """

// Returns a choose named op. Each kind is a tag, and what's between its braces.
pub fn choose(kinds: [(Str, Str)]) -> Text {
  "choose op \{\n{kinds.map(((tag, body)) => "when {tag} \{\n{body}\n}\n").join("")}}"
}
