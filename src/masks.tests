fn masked(text: Str) -> Text { mask_of(text).utf8_lossy() }

test masked {
  "A, *B; C*, 4"            => "A, UTTTTT, 4"
  "A, \"B, 3,\" 4"          => "A, TTTTTT, 4"
  "‘A’s’ O'Neil's"          => "TTTTTTTTTTT O'Neil's"
  "p.\u{a0}4–5\nsnake_a_"   => "p.  4---5 snake_a_"
  "*See ibid.*, 2 * 3 *"    => "*See ibid.*, 2 * 3 *"
  "'90s **a *B* '80s \"C\"" => "'90s UTTTTTT '80s TTT"
  "*But see* A; _cf_. *B*"  => "See       A; see   UTT"
  "“open"                   => "“open"
}
