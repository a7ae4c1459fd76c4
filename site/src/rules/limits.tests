test "each limit is told in just these words" {
  expect Limit.all.map(it => it.wording) == [
    "A title must have 1 to 40 characters.",
    "The bus must keep to the stops of one of the seven routes.",
    "The bead must be 20 to 940 mm across.",
    "The ladybird must be 32 to 928 mm across.",
    "The mist must be from 200 to 1,200.",
    "The allowance must be 1 to 6 specks.",
    "The allowance must be 100 to 1,500 mm.",
    "The bus is licensed for five breathers, sleepers or heaters in all.",
    "A name must have 1 to 24 characters.",
    "A centre must be on the pane, 0 to 960 mm across and 0 to 540 mm down.",
    "A radius must be 40 to 300 mm.",
    "A start must come before its end, from 00:30 to 06:30.",
    "The Company permits three notices at most.",
    "A notice must be at least 40 mm each way, and wholly on the pane, which is 960 by 540 mm.",
    "Kev may have up to 4 specks and 1,000 mm, in scratches of at least 20 mm.",
  ]
}
