// The wording of what the pieces did.
import ./forward { Step }

pub fn step_line(step: Step) -> Text {
  link = if step.is_absent { "is absent, so there's no" } else { "->" }
  "{step.place.customer} {link} {step.place.carrier}, by {step.place.pieces}"
}
