<!doctype html>
<html lang="en">
<head>
  <meta charset="utf-8">
  <meta name="viewport" content="width=device-width, initial-scale=1">
  <title>Works Council Election Record</title>
  <meta name="description" content="Reconcile the ballots of a German works council election, allocate its seats and write up the signed record.">
  %SCRIPTS%
  %STYLES%
</head>
<body></body>
</html>
