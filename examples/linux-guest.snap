guest-snapshot 1
# A made-up Linux guest, with a few regions of its kernel and of one process.

region 0x000055d0c0400000 40K   nginx text
region 0x000055d0c1a00000 132K  nginx heap
region 0x000055d0c1a02f40 320   nginx heap: connection pool
region 0x00007f3a10000000 32K   nginx pcre jit code
region 0x00007ffc8e3e0000 128K  nginx stack
region 0xffff888000000000 256M  kernel direct map
region 0xffffc90000200000 48K   e1000e rx ring
region 0xffffc90000400000 128K  e1000e mmio registers
region 0xffffffff81000000 16M   kernel text
region 0xffffffffc0100000 32K   e1000e driver
region 0xffffffffc0200000 16K   virtio_balloon driver

#     guest-virtual      guest-physical
guest 0x000055d0c0400000 0x08100000 4K   r--
guest 0x000055d0c0401000 0x08101000 24K  r-x
guest 0x000055d0c0409000 0x08140000 4K   r--
guest 0x000055d0c1a00000 0x09000000 4K   rw-
guest 0x000055d0c1a01000 0x09001000 4K   rw-
guest 0x000055d0c1a02000 0x09002000 4K   rw-
guest 0x000055d0c1a03000 0x09230000 16K  rw-
guest 0x000055d0c1a10000 0x0c000000 32K  rw-
guest 0x00007f3a10000000 0x09400000 16K  rwx
guest 0x00007f3a10004000 0x09404000 16K  r-x
guest 0x00007ffc8e3fc000 0x09500000 16K  rw-
guest 0xffff888000000000 0x00000000 256M rw-
guest 0xffffc90000200000 0x04a00000 16K  rw-
guest 0xffffc90000204000 0x04a04000 8K   rw-
guest 0xffffc90000206000 0x051fe000 16K  rw-
guest 0xffffc90000400000 0xfebc0000 128K rw-
guest 0xffffffff81000000 0x01000000 16M  r-x
guest 0xffffffffc0100000 0x06000000 12K  r-x
guest 0xffffffffc0103000 0x06003000 4K   r--
guest 0xffffffffc0104000 0x061ff000 8K   rw-
guest 0xffffffffc0107000 0x0c100000 4K   rw-
guest 0xffffffffc0200000 0x06400000 8K   r-x
guest 0xffffffffc0202000 0x06402000 8K   rw-

# The host write-protects the kernel's text, and the 2M at 0x6200000, to track dirty pages.
# The balloon has taken the 2M at 0xc000000, and the device's registers are emulated.
#    guest-physical host-physical
host 0x00000000 0x140000000 16M rwx
host 0x01000000 0x141000000 16M r-x
host 0x02000000 0x142000000 50M rwx
host 0x05200000 0x2c8600000 16M rwx
host 0x06200000 0x2c9600000 2M  r-x
host 0x06400000 0x2c9800000 92M rwx
host 0x0c200000 0x1f0000000 62M rwx
end
