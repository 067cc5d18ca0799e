<!doctype html>
<html lang="en">
<head>
  <meta charset="utf-8">
  <meta name="viewport" content="width=device-width, initial-scale=1">
  <title>Instrument Drift History</title>
  <meta name="description" content="A calibration log that builds the evidence for shorter or longer checking intervals.">
  %SCRIPTS%
  %STYLES%
</head>
<body></body>
</html>
