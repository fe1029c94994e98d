// Something that the agent has to put right, in words for her.
pub data Problem { message: Text }

pub Problem is Shown {
  fn text(self) -> Text { @message }
}

pub fn Problem.new(message: Str) -> Problem { Problem { message } }
