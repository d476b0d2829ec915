// How long a decision waits before customers are mailed, so that a manager can take back a slip.
pub const news_delay = 15m
