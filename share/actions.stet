// What can be done to a case. src/refusals.stet says by whom and when.
import ./progress { Progress }

// To `weigh` is to save points, submit them or take them back.
pub type Action = write | send | delete | revise | close | start_again | weigh | answer | propose

// Why a side that has got this far can't set its points or answer again. The server refuses by
// this, and the page leaves out the form by it.
pub table repeat_refusal(action: Action, progress: Progress) -> Str? {
  :weigh  | :weighing => none
  :weigh  | _         => "You've already submitted. Take your points back to change them."
  :answer | :accepted => "You've already accepted, and an answer is final."
  _       | _         => none
}
