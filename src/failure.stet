// Why the program can't go on, in the words that it prints on its way out.
pub data Failure { message: LogLine }

pub Failure is Shown {
  fn text(self) -> LogLine { @message }
}
