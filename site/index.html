<!doctype html>
<html lang="en">
<head>
  <meta charset="utf-8">
  <meta name="viewport" content="width=device-width, initial-scale=1">
  <title>Change Dey: cash on delivery in Lagos</title>
  <meta name="description" content="Dispatch four Lagos riders who collect cash at the door, and keep them in change and under their limit.">
  <link rel="icon" href="/icon.svg">
  %SCRIPTS%
  %STYLES%
</head>
<body></body>
</html>
