import ../words { range_of }

const readme: Str = embed "../../../README.md"

// The planner's claims take their ranges from the table of parts, so they'd hold of a wrong one.
test "every figure in the table of parts is the one that README.md promises" {
  promised =
    readme.lines().filter(line => line.ends_with("| vital |") or line.ends_with("| comfort |"))
  expect promised.size == Part.all.size
  for at, part in Part.all {
    kind = if part.is_vital { "vital" } else { "comfort" }
    expect promised[at]
      == "| {part.label} | {range_of(part)} | {part.serves} | {part.tonnes} t | {kind} |"
  }
}
