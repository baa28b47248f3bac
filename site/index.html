<!doctype html>
<html lang="en" class="dark">
<head>
  <meta charset="utf-8">
  <meta name="viewport" content="width=device-width, initial-scale=1">
  <title>Retry Storm</title>
  <meta name="description" content="Watch timeouts and retries turn one slow database into an outage, and learn to stop it.">
  %SCRIPTS%
  %STYLES%
</head>
<body></body>
</html>
