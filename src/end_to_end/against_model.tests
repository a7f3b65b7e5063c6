// Compares all that both commands print with the slow model, on made-up desks and logs.
import random { Rng }
import shlex
import server/scenarios { CommandResult, run_command, write_file }
import ../choice { Choice }
import ../made_up { Case, Numbering, Scene }
import ../main { with_tool }
import ../report
import /test/model

fn expect_the_models_output(edit rng: Rng, case: Case, most_rows: Size) {
  Case { desk, entries, choice } = case
  (log, top) = (made_up.log_text(entries, desk), 1 + rng.below(most_rows))
  cuts = if rng.below(2) == 0 { "" } else { " --chunk-bytes {500 + rng.below(log.size)}" }
  expected = model.analyze(entries, desk, top, choice)
  with_tool(() => {
    write_file("made-up", log)
    flags = "{desk.options()} --top {top}{cuts} {shlex.join(model.arguments(choice))}"
    for (command, stdout, stderr) in [
      ("report", report.text(expected, if choice == Choice {} { none } else { choice }), ""),
      ("late", model.csv(expected.late), model.preface(expected)),
    ] {
      expect run_command("{command} made-up {flags}") == CommandResult { stdout, stderr }
      expect run_command("{command} {flags}", input: log) == CommandResult { stdout, stderr }
    }
  })
}

test "both commands print what the model finds, for any desk's options" (
  seed: Int,
  scene: Scene,
  numbering: Numbering,
) with scenarios {
  set_time_limit(120s)
  var rng = random.new(seed)
  case = made_up.any_case(edit rng, scene, numbering, 500)
  expect_the_models_output(edit rng, case, most_rows: 200)
}

test "both commands print what the model finds, for any choice" (
  seed: Int,
  scene: Scene,
  numbering: Numbering,
) with scenarios {
  set_time_limit(120s)
  var rng = random.new(seed)
  case = made_up.any_case(edit rng, scene, numbering, 500, chooses: true)
  expect_the_models_output(edit rng, case, most_rows: 50)
}

test "both commands print what the model finds, for any suppliers" (
  seed: Int,
  scene: Scene,
  numbering: Numbering,
  chooses: Bool,
) with scenarios {
  set_time_limit(120s)
  var rng = random.new(seed)
  case = made_up.any_case(edit rng, scene, numbering, 500, chooses, has_suppliers: true)
  expect_the_models_output(edit rng, case, most_rows: 50)
}
