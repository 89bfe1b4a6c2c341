<!doctype html>
<html lang="en">
<head>
  <meta charset="utf-8">
  <meta name="viewport" content="width=device-width, initial-scale=1">
  <title>Before the Chalk Dries</title>
  <meta name="description" content="Stroll past ten money changers, and trade your whole purse before the news reaches them.">
  %SCRIPTS%
  %STYLES%
</head>
<body></body>
</html>
