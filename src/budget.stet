// How much work the search may do. It counts steps and not time, so that it's repeatable.

// For one run of a stage that could otherwise go on for long.
pub const max_stage_work = 500_000_000

// No attempt is begun once the earlier ones have taken this much.
pub const max_retry_work = 500_000_000

// For the last rounds of backups, which only the best attempt gets.
pub const max_final_work = 2_000_000_000
