// All that the analyst has given the page. Everything else is worked out from it.
import ./reading/pairing { Treatment }
import ./reading/sheet { Sheet, Unreadable }
import ./rules/run { Both, Side }
import ./search/analysis { Analysis }

pub data Case {
  outputs: Both<Text> = Both { legacy: "", replacement: "" },
  treatments: Map<Text, Treatment> = Map(),
}

// `side` is none if the trouble is with the two outputs together.
pub data Problem { side: Side?, message: Text }
pub type Outcome = analyzed(Analysis) | refused(List<Problem>)

pub fn Case.examine(self) -> Outcome {
  var sheets = List<Sheet>(), problems = List<Problem>()
  for side in Side.all {
    sheets.push(Sheet.read(@outputs.on(side)) catch Unreadable(unreadable) {
      problems.push(Problem { side, message: unreadable.message })
      continue
    })
  }

  [legacy, replacement] = sheets else return :refused(problems)
  paired = pairing.pair(Both { legacy, replacement }, @treatments) catch unreadable {
    return :refused([Problem { side: none, message: unreadable.message }])
  }

  :analyzed(analysis.analyze(paired, Map()))
}
