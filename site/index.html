<!doctype html>
<html lang="en">
<head>
  <meta charset="utf-8">
  <meta name="viewport" content="width=device-width, initial-scale=1">
  <meta name="description" content="Call a pit crew through a tire change with one repeated shout.">
  <meta name="theme-color" content="#0e1116">
  <link rel="icon" href="/icon.svg">
  <title>The Two-Second Stop</title>
  %SCRIPTS%
  %STYLES%
</head>
<body></body>
</html>
