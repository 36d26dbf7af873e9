// Shows what moving part of a wedding day would cost, and how much slack is free.
//
// `stet add` needs this file, which names the package. Import what you use from the modules beside
// it: `plan` reads and checks a wedding, `quote` prices it with any delays, and `outlook` gives an
// event's free slack, jumps and prebooking advice. `late` prices a day that's running late, `spare`
// gives its time to spare, and `cuts` says what to shorten.

pub module
