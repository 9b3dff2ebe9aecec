<?xml version="1.0" encoding="UTF-8"?>
<phyloxml xmlns="http://www.phyloxml.org">
  <phylogeny rooted="false">
    <name>Made-up example: SSR markers</name>
    <clade>
      <clade>
        <clade>
          <clade><name>Pinot Noir</name></clade>
          <clade><name>Chardonnay</name></clade>
        </clade>
        <clade>
          <clade><name>Gamay</name></clade>
          <clade><name>Regent</name></clade>
        </clade>
      </clade>
      <clade>
        <clade>
          <clade><name>Cabernet Franc</name></clade>
          <clade><name>Cabernet Sauvignon</name></clade>
        </clade>
        <clade><name>Merlot</name></clade>
      </clade>
      <clade>
        <clade><name>Syrah</name></clade>
        <clade><name>Mondeuse</name></clade>
      </clade>
    </clade>
  </phylogeny>
</phyloxml>
