<?xml version="1.0" encoding="UTF-8"?>
<phyloxml xmlns="http://www.phyloxml.org">
  <phylogeny rooted="false">
    <name>Made-up example: AFLP markers</name>
    <clade>
      <clade><name>Riesling</name></clade>
      <clade>
        <clade>
          <clade><name>Pinot_Noir</name></clade>
          <clade><name>Gamay</name></clade>
        </clade>
        <clade><name>Chardonnay</name></clade>
      </clade>
      <clade>
        <clade>
          <clade>
            <clade><name>Cabernet_Franc</name></clade>
            <clade><name>Cabernet_Sauvignon</name></clade>
          </clade>
          <clade><name>Merlot</name></clade>
        </clade>
        <clade>
          <clade>
            <clade><name>Syrah</name></clade>
            <clade><name>Regent</name></clade>
          </clade>
          <clade><name>Mondeuse</name></clade>
        </clade>
      </clade>
    </clade>
  </phylogeny>
</phyloxml>
