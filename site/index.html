<!doctype html>
<html lang="en">
<head>
  <meta charset="utf-8">
  <meta name="viewport" content="width=device-width, initial-scale=1">
  <title>Parallel Run Mismatch Explainer</title>
  <meta name="description" content="Paste the outputs of an old system and its replacement, and find the arithmetic habits that explain their differences.">
  %SCRIPTS%
  %STYLES%
</head>
<body></body>
</html>
