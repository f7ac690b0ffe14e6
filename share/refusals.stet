// Refusals that say what they're about, so that the page can tell when one may have been put right.
import calls { CallError }

// Clues are judged against a street, so a refusal about them is about that street too.
pub type Topic = street | clues

pub fn about(topic: Topic, message: Str) -> CallError {
  calls.invalid(message).with_code(topic.name)
}

pub fn topic_of(error: CallError) -> Topic? { Topic.from_name(try error.code) }
