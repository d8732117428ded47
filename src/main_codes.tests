// Tests of the command on codes that are chosen, or that pass through a table under `else keep`.
import server/scenarios { CommandResult }
import ./main { failed, original, run_backward_on, run_forward_on, with_tool }

const lenient_map = `
  translate country -> destination { "UK" -> "GB", "EL" -> "GR", else keep }
  translate speed -> product {
    "ground" -> "STD"
    "economy" -> "STD"
    "next_day" -> "EXP"
    else keep  # The desk fixes the rest.
  }
  `

test "a chosen code is accepted, and --quiet leaves its line out" with scenarios {
  with_tool(() => {
    mapping = `translate id -> ref { "B" -> 2, "A1" -> 1, "C" -> 2 }`
    stdout = `{"id":"B",  "note":"caf\u00e9"}`
    expect run_backward_on(mapping, original, `{"ref": 2}`, flags: "-q") == CommandResult { stdout }
    expect run_backward_on(mapping, original, `{"ref": 2}`) == CommandResult {
      stdout,
      stderr: `
        1 change for the customer:
          change id from "A1" to "B"
            for ref, by translate (line 1)
            chose "B" for id, which could also be "C"

        `,
    }
  })
}

test "under else keep, an unlisted code reaches the carrier as it is" with scenarios {
  with_tool(() => {
    expect run_forward_on(lenient_map, `{"country": "UK", "speed": "Economy", "own": 1}`)
      == CommandResult {
        stdout: "\{\n  \"destination\": \"GB\",\n  \"product\": \"Economy\"\n}\n",
        stderr: `
          country -> destination, by translate (line 1)
          speed -> product, by translate (line 2)

          `,
      }

    mapping = `
      translate a -> w { 1 -> "one", else keep }
      translate b -> x { else keep }
      translate c -> y { "else" -> "E" else keep }
      translate d -> z { else keep }
      `
    expect run_forward_on(mapping, `{"a": 1.0, "b": null, "c": "else"}`) == CommandResult {
      stdout: "\{\n  \"w\": 1.0,\n  \"x\": null,\n  \"y\": \"E\"\n}\n",
      stderr: `
        a -> w, by translate (line 1)
        b -> x, by translate (line 2)
        c -> y, by translate (line 3)
        d is absent, so there's no z, by translate (line 4)

        `,
    }
  })
}

test "a record in place of a code, or an else keep that isn't last, has exit code 2"
    with scenarios {
  with_tool(() => {
    expect run_forward_on(lenient_map, `{"country": {"code": "FR"}, "speed": "ground"}`)
      == failed(2, `o.json: country doesn't fit translate (line 1): {"code": "FR"} isn't a code`)

    mapping = `
      rename ref -> reference
      translate country -> destination { else keep, "UK" -> "GB" }
      `
    expect run_forward_on(mapping, `{"country": "UK"}`)
      == failed(2, "m.map:2:47: expected }, since else keep comes last")
  })
}

test "under else keep, the desk can fix an unlisted code, or give one" with scenarios {
  with_tool(() => {
    expect run_backward_on(
      lenient_map,
      `{"country": "FR", "speed": "Economy", "own": 1}`,
      `{"destination": "FR", "product": "STD"}`,
    )
      == CommandResult {
        stdout: `{"country": "FR", "speed": "ground", "own": 1}`,
        stderr: `
          1 change for the customer:
            change speed from "Economy" to "ground"
              for product, by translate (line 2)
              chose "ground" for speed, which could also be "economy"

          `,
      }

    expect run_backward_on(
      lenient_map,
      `{"country": "UK", "speed": "economy", "own": 1}`,
      `{"destination": "IE", "product": "STD"}`,
    )
      == CommandResult {
        stdout: `{"country": "IE", "speed": "economy", "own": 1}`,
        stderr: `
          1 change for the customer:
            change country from "UK" to "IE"
              for destination, by translate (line 1)

          `,
      }
  })
}

test "under else keep, a list in place of a code is refused" with scenarios {
  with_tool(() => {
    expect run_backward_on(
      lenient_map,
      `{"country": "UK", "speed": "ground"}`,
      `{"destination": ["FR"], "product": "STD"}`,
    ) == failed(1, `destination is refused by translate (line 1): ["FR"] isn't a code`)
  })
}
