# holidaycron

A Stet package that computes the next fire times of a cron expression, around holidays and clock changes. SPEC.md describes it.
