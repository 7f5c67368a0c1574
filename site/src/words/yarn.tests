import ../rules/helpers { retract, state, tale_of }

test "a yarn has each challenge once, and each retraction in the open" {
  tale = tale_of([
    state(:fish, 20), :explain(:hollow), retract(:fish, 13), state(:pan, 14), state(:snow, 2),
  ])
  expect plain_text(tale).lines() == [
    "The Catch",
    "I hooked a pike on Lake Perhaps, and it was 20 ft long. Gus asked how the boat stayed up. "
      + "That fish was mostly air. I had to keep it on a string. "
      + "Did I say 20 ft for the fish? I take that back. It was 13 ft. Mabel asked what I fried it in. "
      + "I had Grandmother’s frying pan, which is 14 ft across.",
    "",
    "The Storm",
    "Then it came on to snow, until it lay 2 ft deep.",
  ]
}

test "a tale that hasn't begun has no chapters" { expect chapters(Tale {}).is_empty() }
