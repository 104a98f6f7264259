# Notes

## Open questions
- **Which engine sets the expected time?** The spec names none. We use a deliberately slow healthy
  one, with a time constant of 25 minutes, that would level off 200 °C above ambient if its
  thermostat never opened. It hasn't been calibrated against real cars.
- **What is the opening temperature?** Logs don't say. It's 82 °C unless the user sets it, which is
  at the low end of common ratings, so that the default doesn't condemn a good thermostat.
- **How few samples, and how long a gap?** 20 samples and 30 seconds, unless the user sets them.

## Rules that must always hold
1. My thermostat is called stuck open only if the plateau stays below its opening temperature past
   the expected time for that day's ambient.
2. A colder ambient never gives me a shorter expected warm-up time.
3. A log with too few samples, or a gap longer than the limit, gets no verdict, and I'm told why.
4. Every log that I'm offered contains the letters that I typed, in order.
5. My logs are never changed.
