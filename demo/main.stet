// Flattens a web server's nested routes, and prints each rule with the lines that it came from.

import unnest { Block, Dialect, Rule }

pub type Method = get | post | delete
pub type Condition = method(Method) | signed_in
pub data Setting { name: Text, value: Text }

pub data Routes {}

pub Routes is Dialect {
  Part = Text  // A segment of a path.
  Condition = Condition
  Declaration = Setting
  Property = Text
  Source = Int  // A line number.

  fn properties(self, setting: Setting) -> List<Text> { [setting.name] }

  // A request has only one method.
  fn is_contradictory(self, conditions: [Condition], _path: [Text]) -> Bool {
    conditions.count(condition => condition is :method(_)) > 1
  }
}

// These are the blocks that your parser would make from:
//
//    1  /api, /v1 when get or post {
//    2    timeout: 5s
//    3    /uploads when post and signed_in, or delete {
//    4      max_body: 1GB
//    5    }
//    6    log: brief
//    7    /beta & {
//    8      cache: off
//    9    }
//   10    cache: 1m
//   11  }
fn api_routes() -> Block<Routes> {
  uploads = Block<Routes> {
    source: 3,
    selectors: [[:part("uploads")]],
    conditions: [[:method(:post), :signed_in], [:method(:delete)]],
    items: [:declaration(Setting { name: "max_body", value: "1GB" })],
  }

  beta = Block<Routes> {
    source: 7,
    selectors: [[:part("beta"), :parent]],
    items: [:declaration(Setting { name: "cache", value: "off" })],
  }

  Block {
    source: 1,
    selectors: [[:part("api")], [:part("v1")]],
    conditions: [[:method(:get)], [:method(:post)]],
    items: [
      :declaration(Setting { name: "timeout", value: "5s" }),
      :block(uploads),
      :declaration(Setting { name: "log", value: "brief" }),
      :block(beta),
      :declaration(Setting { name: "cache", value: "1m" }),
    ],
  }
}

fn describe(rule: Rule<Routes>) -> Text {
  conditions = rule.conditions.map(condition => match condition {
    :method(method) => method.name.upper_ascii()
    :signed_in => "signed in"
  })

  settings = rule.declarations.map(each => "{each.declaration.name}: {each.declaration.value}")
  lines = rule.sources().map(line => "line {line}")
  conditions.join(", ").pad_end(17)
    + "/{rule.selector.join("/")}".pad_end(14)
    + settings.join(", ").pad_end(25)
    + lines.join(", ")
}

fn main() {
  for rule in unnest.flatten(Routes {}, [api_routes()], limit: 10_000) {
    Console.print(describe(rule))
  }
}
