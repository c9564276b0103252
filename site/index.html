<!doctype html>
<html lang="en">
<head>
  <meta charset="utf-8">
  <meta name="viewport" content="width=device-width, initial-scale=1">
  <title>The Flea's Secret Hops</title>
  <meta name="description" content="Watch a flea's single hops, and work out the hidden moves that draw a fern or a snowflake.">
  <link rel="icon" href="/icon.svg">
  %SCRIPTS%
  %STYLES%
</head>
<body></body>
</html>
