test listed_name {
  "@scope/Åsa 2" => "@scope/Åsa 2"
  `"a"`          => `"\"a\""`
  " "            => `" "`
  "a\rb"         => `"a\rb"`
}
