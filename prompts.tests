fn parts(line: Str) -> Text? {
  (prompt, rest) = try split(line, none, "")
  [prompt.text(), prompt.name(), prompt.mode(), rest].map(part => part.utf8_lossy()).join("|")
}

test parts {
  "sw1>"                      => "sw1>|sw1||"
  "3750a#"                    => "3750a#|3750a||"
  "sw1#show clock"            => "sw1#|sw1||show clock"
  "ops@sw1.dc> show"          => "ops@sw1.dc>|ops@sw1.dc||show"
  "sw1(conf-if-te-1/0/1)# "   => "sw1(conf-if-te-1/0/1)#|sw1|(conf-if-te-1/0/1)|"
  "sw1(maint-mode)(config)#x" => "sw1(maint-mode)(config)#|sw1|(maint-mode)(config)|x"
  ""                          => none
  "sw1"                       => none
  "####"                      => none
  "---->"                     => none
  " sw1#"                     => none
  "uplink to sw1#"            => none
  "sw1(config#"               => none
  "sw1(see note)#"            => none
}

fn follows(earlier: Str, line: Str) -> Bool {
  (known, _) = split(earlier, none, "") else panic("the earlier one isn't a prompt")
  split(line, known, "hostname dc-sw1") is not none
}

test follows {
  "sw1>", "sw1#"                     => true
  "sw1#", "sw1(config)#"             => true
  "sw1(config-if)#", "sw1#"          => true
  "sw1(config)#", "leaf9(config)#"   => true
  "dc1-row07-rack12-leaf-a#", "dc1-row07-rack12-lea(config)#" => true
  "dc1-row07-rack12-lea(config-if)#", "dc1-row07-rack12-leaf-a#" => true
  "sw1#", "sw10#"                    => false
  "sw10#", "sw1#"                    => false
  "sw1#", "leaf9(config)#"           => false
  "sw1(config)#", "Port#"            => false
  "sw1(config)#", "dc-sw1(config)#"  => true
  "sw1(config)#", "to-sw1(config)#"  => false
  "sw1(config)#", "sw1(sw1(config)#" => false
  "sw1#", "dc-sw1#"                  => false
}

test "a prompt may fill its buffer, and no more" {
  name = "a".repeat(max_size - 1)
  expect parts("{name}#") == "{name}#|{name}||"
  expect parts("a{name}#") is none
}
