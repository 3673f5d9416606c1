.batch-status { width: fit-content; font-size: .95rem }
