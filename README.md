# frozen

A block-level write filter for a simulated volume. It forgets everything at a restart, except the files that were committed.
