// Runs jobs in submission order for each key, while unrelated jobs run on other threads.

pub module
