.landscape { overflow: hidden; border-radius: 12px }
svg { display: block; width: 100% }
