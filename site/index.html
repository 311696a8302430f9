<!doctype html>
<html lang="en" class="dark">
<head>
  <meta charset="utf-8">
  <meta name="viewport" content="width=device-width, initial-scale=1">
  <title>Until the Comet Returns</title>
  <meta name="description" content="Guide one family through three centuries, so that five instructions outlive the woman who gave them.">
  %SCRIPTS%
  %STYLES%
</head>
<body></body>
</html>
