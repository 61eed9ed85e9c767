import ./input { Invalid }

// The message with which a reader refuses its input.
pub fn refusal<T>(parse: fn() -> T fails Invalid) -> Text {
  _ = parse() catch e { return e.message }
  "it was accepted"
}
