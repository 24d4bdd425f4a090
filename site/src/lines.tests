import ./helpers { drawn_card }

test "a wrapped line that opens with a sign has the start of its sentence" {
  for sentence in [
    "A neuron that is at rest holds its membrane at a potential of about\n-70 <millivolts> until a signal arrives.",
    "The bacterium that is most often used in the teaching laboratory is\n*<Escherichia coli>*, which lives in the gut.",
    "The one organelle that makes most of the ATP in a cell\n– the <mitochondrion> – has two membranes.",
  ] {
    cut = drawn_card("{each("", "Cells divide. ")}{sentence}", snaps: true)
    expect cut.body == "{sentence.cut('<').0}_{sentence.cut_last('>').1 else ""}"
    expect cut.card.passages[0].breaks.is_empty()
  }
}

test "a list whose items have those signs is still a list" {
  opening = "Causes:\n- The crown had borrowed far more money than it could ever repay\n- The"
  cut = drawn_card("{opening} <harvest> failed\n- New ideas spread", snaps: true)
  expect cut.body == "{opening} _ failed" and cut.card.passages[0].breaks.size == 2
}

test "a lone line with a bullet is no list, and joins the line above as it would without one" {
  cut = drawn_card("Plants are green. They need:\n- <water>", finds_sections: true)
  expect cut.body == "Plants are green. They need:\n- _" and cut.card.passages[0].breaks.is_empty()
}
