// The ways in which a run can stop. Each has the message for the user.
pub type Failure = refused(Text) | unreadable(Text) | write_failed(Text)
