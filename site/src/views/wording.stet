// Phrases that several screens share.
import ../rules/plan { Plan }
import ../rules/span { Span }

// As in "Cut 3 wheels and replace axles 2 and 5".
pub fn work_summary(plan: Plan) -> Text {
  (wheels, axles) = (plan.wheels_cut(), plan.replaced_axles())
  match (wheels, axles.size) {
    (0, 0) => "No work needed"
    (_, 0) => "Cut {wheels.with_noun("wheel")}"
    (0, _) => "Replace {axle_list(axles)}"
    else => "Cut {wheels.with_noun("wheel")} and replace {axle_list(axles)}"
  }
}

pub fn axle_list(axles: [Int]) -> Text { numbered("axle", axles) }

pub fn bogie_list(bogies: [Int]) -> Text { numbered("bogie", bogies) }

// As in "bogies 2 and 3", since people count from 1.
fn numbered(noun: Str, indexes: [Int]) -> Text {
  "{noun}{if indexes.size == 1 { "" } else { "s" }} {listed(indexes.map(index => "{index + 1}"))}"
}

// As in "609.6 to 610.0", or just the one size if it has no width.
pub fn span_text(span: Span) -> Text {
  if span.has_width() { "{span.bottom} to {span.top}" } else { "{span.top}" }
}

pub fn listed(items: [Text]) -> Text {
  if items.size < 2 { return items.join("") }
  "{items[..items.size - 1].join(", ")} and {items[items.size - 1]}"
}

expect axle_list([0]) == "axle 1"
expect axle_list([0, 2, 5]) == "axles 1, 3 and 6"
expect bogie_list([2]) == "bogie 3"
expect bogie_list([1, 2, 3, 4, 5]) == "bogies 2, 3, 4, 5 and 6"
