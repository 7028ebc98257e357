import ./answers { roles }

expect roles("", "").is_empty()
expect roles("Sew.\n\nPress.", "Sew.\n\nFold.") == [:stayed, :deleted, :inserted]

test "both ends of a move have its number" {
  expect roles("- Cut\n- Sew\n- Press\n- Fold\n- Bag", "- Bag\n- Sew\n- Press\n- Fold\n- Cut")
    == [:moved_away(1), :moved_here(2), :stayed, :stayed, :stayed, :moved_away(2), :moved_here(1)]
}
