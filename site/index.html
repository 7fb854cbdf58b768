<!doctype html>
<html lang="en">
<head>
  <meta charset="utf-8">
  <meta name="viewport" content="width=device-width, initial-scale=1">
  <title>Proper Quotes and Dashes</title>
  <meta name="description" content="Sets quotation marks, apostrophes, dashes and unbreakable spaces by context, in American, British or French style.">
  %SCRIPTS%
  %STYLES%
</head>
<body></body>
</html>
