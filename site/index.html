<!doctype html>
<html lang="en">
<head>
  <meta charset="utf-8">
  <meta name="viewport" content="width=device-width, initial-scale=1">
  <title>An Inquiry into the Leftovers</title>
  <meta name="description" content="Three hundred neighbours broke their fast at one table, and carried home more than they brought. This is the official inquiry.">
  <link rel="icon" href="icon.svg">
  %SCRIPTS%
  %STYLES%
</head>
<body></body>
</html>
