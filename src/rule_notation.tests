import ./samples

fn respelled(text: Str) -> Text {
  names = samples.names()
  word = samples.word(names, text) catch e { return e.message }
  word.spell(names.inventory)
}

test respelled {
  "patsa"   => "ˈpa.tsa"
  "pat.sa"  => "ˈpat.sa"
  "ˈpatata" => "ˈpa.ta.ta"
  "pa'taːk" => "paˈtaːk"
  "paxa"    => "`x` isn't a declared sound"
  "Ca"      => "`C` isn't a declared sound"
  "ˈpaˈta"  => "a word has only one stress mark"
  "paˈt"    => "there's no nucleus after the stress mark"
  ""        => "expected a sound"
}
