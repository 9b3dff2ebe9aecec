<?xml version="1.0" encoding="UTF-8"?>
<phyloxml xmlns="http://www.phyloxml.org">
  <phylogeny rooted="false">
    <name>Made-up example: SNP array</name>
    <clade>
      <clade>
        <clade><name>Shiraz</name></clade>
        <clade><name>Mondeuse</name></clade>
      </clade>
      <clade>
        <clade>
          <clade><name>Gamay</name></clade>
          <clade>
            <clade><name>Chardonnay</name></clade>
            <clade><name>Spätburgunder</name></clade>
          </clade>
        </clade>
        <clade>
          <clade><name>Merlot</name></clade>
          <clade>
            <clade><name>Cabernet Sauvignon</name></clade>
            <clade>
              <clade><name>Cabernet Franc</name></clade>
              <clade><name>Regent</name></clade>
            </clade>
          </clade>
        </clade>
      </clade>
    </clade>
  </phylogeny>
</phyloxml>
