<!doctype html>
<html lang="en">
<head>
  <meta charset="utf-8">
  <meta name="viewport" content="width=device-width, initial-scale=1">
  <title>The Bathhouse Bucket Line</title>
  <meta name="description" content="Bail out a flooding bathhouse with chains of volunteers who find their own handover points, if you put them in the right order.">
  <link rel="icon" href="/bucket.svg">
  %SCRIPTS%
  %STYLES%
</head>
<body></body>
</html>
