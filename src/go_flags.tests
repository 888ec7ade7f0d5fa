test for_listing {
  ""                                    => "-tags="
  " -tags=pro\n--tags=x\t-tags "        => "-tags="
  "-mod=vendor -tags=pro -race"         => "-mod=vendor -race -tags="
  `"--mod=mod" -modfile=mod -mod=modx`  => "-mod=readonly -modfile=mod -mod=modx -tags="
  "-debug-trace=log.json"               => "-tags="
  `'-tags=a b'"-tags=c d" -x`           => "-x -tags="
  `'-ldflags=-X "a= -tags=b"' -tagsx=1` => `'-ldflags=-X "a= -tags=b"' -tagsx=1 -tags=`
  `-gcflags='-N -tags=pro`              => `-gcflags='-N -tags=`
  `-x '-gcflags=-N -l`                  => `-x '-gcflags=-N -l -tags=`  // Go will refuse it.
}

test overlay_file {
  "-race"                                   => none
  "-overlay=a.json '--overlay=b c.json' -x" => "b c.json"
  "-overlay=a.json -overlay="               => none
}

test "splitting any setting loses nothing but spaces" (setting: Text) {
  flags = split(setting)
  expect flags.join("").split_in(spaces).join("") == setting.split_in(spaces).join("")
  expect flags.all(flag => flag.contains(parse(flag).0))
}
