// The package's promise about winners has a premise, and would say nothing if no dialect met it.
// This one does, for every request that a server can get.

import ../proved { Query }
import ../unnest { Block }
import ./main { Routes }

// A request has one method, but may meet any other conditions and match any paths.
spec fn is_request(query: Query<Routes>, method: main.Method) -> Bool {
  every fact in query.facts {
    if fact is :method(other) { other == method }
  }
}

pub proof fn every_request_gets_its_written_setting(
  blocks: [Block<Routes>],
  limit: Size,
  method: main.Method,
  query: Query<Routes>,
) {
  require is_request(query, method)
  claim if unnest.flatten(Routes {}, blocks, limit) returns rules {
    query.flat_winner(Routes {}, rules) == query.written_winner(Routes {}, blocks, [])
  }

  // This is the premise: the dialect never rules out a combination that applies to a request.
  every_request_is_possible(method, query)
  proved.flattening_keeps_the_winner(Routes {}, blocks, limit, query)
}

proof fn every_request_is_possible(method: main.Method, query: Query<Routes>) {
  require is_request(query, method)
  claim query.is_possible(Routes {})
}
