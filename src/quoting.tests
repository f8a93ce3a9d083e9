test text_literal {
  ""             => "''"
  "x' or '1'='1" => "'x'' or ''1''=''1'"
  "`é\\\""       => "'`é\\\"'"
}

test identifier {
  `order "by"` => "`order \"by\"`"
  "a` OR 'b"   => "`a`` OR 'b`"
}
