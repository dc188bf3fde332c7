# Forecast wording server

Turns forecasters' hourly grids into worded district forecasts. SPEC.md says what it's for.
