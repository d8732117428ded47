// Tests of the command on a mapping's comments and line endings.
import server/scenarios { CommandResult }
import ./main { failed, run_backward_on, run_forward_on, with_tool }

test "a # straight after an unquoted name has exit code 2, and any other begins a comment"
    with scenarios {
  with_tool(() => {
    unquoted = "rename order_no -> reference # Ours.\nrename po -> PO#\n"
    advice = "quote the name or put a space before the comment"
    expect run_forward_on(unquoted, `{"order_no": "A-1", "po": 77}`)
      == failed(2, "m.map:2:16: this # touches a field's name, so {advice}")

    quoted =
      "rename po -> \"PO#\"# Quoted.\nmatch boxes by id -> \"box#\" by barcode \{# None yet.\n"
        + "  rename kg -> weight\t# In kilos.\n}# The end.\n"
    expect run_forward_on(quoted, `{"boxes": [], "own": 1}`) == CommandResult {
      stdout: "\{\n  \"box#\": []\n}\n",
      stderr: `
        po is absent, so there's no "PO#", by rename (line 1)
        boxes -> "box#", by match (line 2)

        `,
    }
  })
}

test "a comment in a mapping ends at a lone CR" with scenarios {
  with_tool(() => {
    mapping = "# Acme\rrename a -> x\rrename b -> y\r"
    expect run_forward_on(mapping, `{"a": 1, "b": 2}`) == CommandResult {
      stdout: "\{\n  \"x\": 1,\n  \"y\": 2\n}\n",
      stderr: "a -> x, by rename (line 2)\nb -> y, by rename (line 3)\n",
    }
  })
}

test "reports, refusals and errors count each of a mapping's mixed line endings once"
    with scenarios {
  with_tool(() => {
    mapping = "rename a -> x # the reference\r\n\rrename c -> z # the weight\rrename b -> y\n"
    (customer, edited) = (`{"a": 1, "b": 2, "own": true}`, `{"x": 1, "y": 5}`)
    expect run_backward_on(mapping, customer, edited) == CommandResult {
      stdout: `{"a": 1, "b": 5, "own": true}`,
      stderr: "1 change for the customer:\n  change b from 2 to 5\n    for y, by rename (line 4)\n",
    }

    expect run_backward_on("rename a -> x\n\r\r\ntranslate b -> y \{ 2 -> 3 }", customer, edited)
      == failed(1, "y is refused by translate (line 4): 5 isn't one of the table's codes [3]")

    expect run_forward_on("# Acme\r\nrename a -> x # the reference\r  bogus\r", customer)
      == failed(2, "m.map:3:3: expected a piece: rename, nest, translate, split or match")
  })
}
