<!doctype html>
<html lang="en">
<head>
  <meta charset="utf-8">
  <meta name="viewport" content="width=device-width, initial-scale=1">
  <title>New Hire Paperwork Pack</title>
  <meta name="description" content="First-day paperwork that asks each fact once.">
  %SCRIPTS%
  %STYLES%
</head>
<body></body>
</html>
