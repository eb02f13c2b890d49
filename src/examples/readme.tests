// The file that README.md builds up, an example at a time.
import server/scenarios
import ./runs { run_file }

const page: Str = embed "../../README.md"

fn blocks_marked(mark: Str) -> List<Text> {
  page.split_text("```").filter_map(block => copy try block.strip_prefix("{mark}\n"))
}

test "README's examples print what it shows, when they're added in order" with scenarios {
  inputs = blocks_marked("budget")
  outputs = blocks_marked("output")
  expect inputs.size == outputs.size and not inputs.is_empty()

  count = each(1..=inputs.size)
  expect run_file(inputs[..count].join("")).stdout == outputs[..count].join("")
}
