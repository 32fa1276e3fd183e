// How the scripts in test/ check a rule, since a program can't use `expect`. The failure ends the
// script, which logs the rule and exits with 1.

pub data Broken { rule: Text }

pub fn check(holds: Bool, rule: Str) {
  if not holds { fail Broken { rule } }
}
