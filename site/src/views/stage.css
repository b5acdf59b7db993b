.ship { display: block; width: 100% }
