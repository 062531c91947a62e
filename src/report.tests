expect verdict([Violation { at: Moment.epoch() + 36h, ad: 7, breach: :search_missed }])
  == "Audit FAILED on day 1.5, ad 7: a search missed it\n"

expect wait(59s) == "59.0 s" and wait(90s) == "1.5 min" and wait(90m) == "1.5 h"
expect spread([9s, 1s, 2s], wait) == "median 2.0 s, longest 9.0 s" and spread([], wait) == "-"
