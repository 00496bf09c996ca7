<!doctype html>
<html lang="en">
<head>
  <meta charset="utf-8">
  <meta name="viewport" content="width=device-width, initial-scale=1">
  <title>Snails on the Parcel</title>
  <meta name="description" content="Lead each snail round a wrapped parcel to its stamp, without crossing trails or eating the address.">
  <link rel="icon" href="/icon.svg">
  %SCRIPTS%
  %STYLES%
</head>
<body></body>
</html>
