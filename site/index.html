<!doctype html>
<html lang="en">
<head>
  <meta charset="utf-8">
  <meta name="viewport" content="width=device-width, initial-scale=1">
  <title>Funeral Prices Side by Side</title>
  <meta name="description" content="One list of a family’s wishes, priced at several funeral homes.">
  %SCRIPTS%
  %STYLES%
</head>
<body></body>
</html>
