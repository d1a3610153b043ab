import ./rules

fn main() {
  for rule in rules.repertoire() { Console.print(rule.wording()) }
}
