import ./bench { Bench }
import ./screens { Tester, after }

test "a narrow terminal is told so" {
  expect Tester.new(Bench.starter(), (79, 24)).shows("Widen") and not after("").shows("Widen")
}
