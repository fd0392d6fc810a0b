?>╒jО⌡:╗ПL3.K┤jг8[|ц²╩ДвьITgр▌э