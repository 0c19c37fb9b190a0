// Why a run can fail, and the message and the exit code for each reason.
import io
import system

// Each holds the message for the user.
pub type Failure = bad_input(Text) | lost_output(Text) | unsaved_levels(Text)

// Prints the message, and returns the exit code.
pub fn Failure.report(self) -> u8 {
  match self {
    :bad_input(message) => io.report(2, "gauges: {system.unquoted_line(message)}")
    :lost_output(message) =>
      io.report(3, "gauges: output was lost: {system.unquoted_line(message)}")
    :unsaved_levels(message) =>
      io.report(3, "gauges: the levels can't be saved: {system.unquoted_line(message)}")
  }
}
